# Notes

## Open questions
- **What does the collector expect in a file?** SPEC.md gives no format, so it's a CSV of our own.
  It has one currency, and names each supplier without bank details, which the collector has to know.
- **Does the collector leave hidden files alone?** It has to. A file is staged in the outbox under a
  name that begins with a dot, since only a rename within one folder is atomic across a power cut on
  every disk. A collector that takes those also takes outbox/.payrun, and runs are then refused.
- **Does the collector sync before it acts?** A power cut in the instant after the rename can undo
  it. If the collector had already passed the file on, with nothing synced, no trace is left on this
  machine. So an interrupted run is always finished with the same name and bytes, and never built
  again. The collector should sync the outbox before it acts, or refuse a name that it has seen.
- **What makes an invoice a suspected duplicate?** SPEC.md doesn't say. We hold one whose number, or
  whose date and amount, look like those of an earlier invoice from the same supplier.
- **What becomes of invoices that credits cover in full?** They're settled against those credits. The
  supplier gets a notice for 0.00 and no payment, and the rest of the credit waits for a later run.

## Rules that must always hold
1. No invoice appears in two released files.
2. No credit is used beyond its amount.
3. A supplier whose credits exceed their invoices gets no payment.
4. Each file's total equals the sum of its notices, to the cent.
5. An invoice isn't paid before it's due, or while it's held as a suspected duplicate.
6. After any crash, an invoice is listed as paid, and its supplier has a notice, exactly if its file
   was released, even if the collector has taken the file away.
