// Which near spelling a refusal names, where there are several.
import server/scenarios { write_file }
import /src/helpers { add, header, payrun, refusal }
import /src/main { with_empty_books }

// Opens an account with these names, and takes out its one entry.
fn open_empty(names: [Text]) {
  _ = add("credit,{names[0]},C,2027-01-01,,5")
  for other in names[1..] { _ = payrun("join {other} {names[0]}") }
  _ = payrun("remove {names[0]} C --credit")
}

test "add names a supplier with entries before a stopped one, and join the first that's listed"
    with scenarios {
  with_empty_books(() => {
    for name in ["Cog.", "Cog"] { open_empty([name]) }
    _ = add("credit,Acme,A,2027-01-01,,5\ncredit,Bolt,B,2027-01-01,,5")
    for command in ["stop Cog.", "join Cog Bolt"] { _ = payrun(command) }

    write_file("in.csv", "{header}credit,C-O-G,C,2027-01-01,,5")
    expect refusal("add in.csv").ends_with("apart from Cog")
    expect refusal("join C-O-G Acme").ends_with("apart from Cog.")
  })
}

test "add goes by the order of the supplier's own names, and stop by that of the others"
    with scenarios {
  with_empty_books(() => {
    open_empty(["Bolt.", "Acme."])
    _ = add("credit,Acme,A,2027-01-01,,5\ncredit,Bolt,B,2027-01-01,,5")

    write_file("in.csv", "{header}credit,Acme.,C,2027-01-01,,5")
    expect refusal("add in.csv").ends_with("apart from Bolt")
    expect refusal("stop Bolt.").ends_with("apart from Acme, who has some")
  })
}
