# Reviews

## 2027-01-08, at 7f47e91 (a second look, with the same code)
**One bug, in speed.** No wrong amount or lost data was found. Everything below was seen on the built server, on four cores and Postgres 15 with its default autovacuum.

### Bug: after some small local events, a wide storm takes minutes, or runs out of time
**Input,** all through the API, on a new database:
1. Add an adjuster, and define 30 one-day events, a week apart from 2026-02-21 backwards. Each has just the areas N0 and N1, where nobody is insured.
2. Add 20,000 policies with a deductible of 100000. Policy n has one property, in the area Z(n mod 2000), and one roof claim for 500000 on 2026-03-01.
3. Wait 65 s, so that autovacuum has been round.
4. Send `POST /events` for Gale, on 2026-03-01 and 02, with the 2,000 areas Z0 to Z1999.

**The right answer** is 201 in about ten seconds, as it is without the 30 events, which touch none of these claims. README.md gives one to two minutes for 100,000 policies with two claims each, and says that a preview takes about a tenth as long. Every preview of the first four rows took about a second or less. Adjusters can't record a claim or a payment while a regrouping runs.

**What it did:**

| Policies | Areas | Without the 30 events | With them |
|-|-|-|-|
| 10,000 | 1,000 | 4 s | 34 s |
| 20,000 | 2,000 | 9 s | 188 s, and 139 s on another new database |
| 30,000 | 6,000 | 14 s | 558 s |
| 30,000 | 10,000 | 11 s | **503 after 601 s.** It was rolled back, and every claim stayed `unmatched` |
| 100,000 | 2,000 | not run | 58 s, so not every size is affected |

The next two were loaded by SQL, with `analyze` run by hand, and may be the same bug:
- With 8,000 policies in 2,000 areas, and 52 to 200 earlier events in one area or 60 to 100 in two, defining the storm or then redefining it was stopped by hand after 20 s or 40 s. It took 3 to 6 s when the earlier events were in three or more areas.
- With 10,000 policies of two claims, all in one area, and two events of 3,000 areas, defining the second took 31 s and 46 s in two runs, and merging them 52 s. With the policies in 20 areas, each took about 5 s.

### For the owner to decide
None of these breaks README.md or NOTES.md, but each could hurt someone. The worst is first, and the last review's list still stands.

1. **Reinstating a claim can pay one roof twice, with no flag.** Claim 2 is a confirmed repeat of claim 1, a $5,000 roof. Claim 1 is withdrawn, and the adjuster gets claim 2 paid in the way that README.md gives, by `separate_from: [1]`. Claim 1 is then reinstated. Both are `counted`, what's payable goes from 400000 to 900000, and a payment of 900000 gets 201. Should a verdict that was given while the original was withdrawn lapse when it comes back?
2. **A flagged report is released while its original waits.** Gale covers the 1st and 2nd. A $5,000 roof on the 1st counts, and an $8,000 roof on the 2nd is flagged. Defining Hail on the 1st makes the first wait and the second count, with no verdict, and 700000 can be paid. Choosing Gale for the first flags the second again, so the household is overpaid by 300000. Choosing Hail counts both, for 1100000. NOTES.md only names a split or a correction as lifting a flag. Should it stay while the original waits?
3. **An unknown name in the query string is ignored,** though one in a body gets 400. `POST /events/1/withdraw?preview=true` really withdraws the event, and `GET /payments?policy=3` lists other policies' payments too, of those that the caller may see. Should those get 400?
4. **A confirmed repeat stays settled when its original is corrected to 0,** so the roof is paid on neither report and nothing is flagged. This is another way into the last review's second gap.

### What was tried
- **Every kind of write at once, with a failing database:** 53,000 requests from ten callers through two copies, mixing 499 regroupings with claims, verdicts, choices, moves, handovers, payments and corrections. One copy's connections to Postgres were cut 3,500 times, 44 of them losing the reply to a commit, and each 5xx was retried under its key. Each claim, payment, correction and regrouping was stored just once, every policy's adjustments followed on from each other, and the final flags and payable amounts were right.
- **Input:** misspelled, misplaced, repeated and null `at_most` and `choices`, PATCH with nulls and read-only fields, empty and repeated filters, names that grow when normalized, and one Idempotency-Key across callers, routes and a preview.
- **Other histories and shapes:** about 55 mixes of earlier events, areas and table statistics, a storm sent again after `over_limit`, 60 policies with 250 properties and 500 claims each, and a split into 100 days and its merge (25 s and 19 s for 20,000 policies).
- **With 100,000 policies:** a client that hung up during a regrouping and retried got the one result. The lists of policies, claims, adjustments and refilings, with their filters, took 0.5 s at most for the admin and for adjusters with many, few or no policies. Paging through 200,000 refilings missed none. Twenty reads of the result at once all succeeded, and delayed a write by up to 3.6 s.

## 2027-01-07, at 95eee6f (after payment corrections)
**No bug found.** Everything below was seen on the built server, on Postgres 15.

### For the owner to decide
Each follows README.md or NOTES.md, but could hurt someone. The worst is first.

1. **A check that was typed too small can't always be put right, and the policy then shows money owed that was already sent.** This is the open question in NOTES.md. It also catches a check that was the right size when it was sent. With 600000 payable, as in the ticket's cases, Ann sends $6,000 and types 60000. Wind is then withdrawn, so 400000 is payable. Her correction to 600000 gets 409 `more_than_owed`. The balance stays at 340000, though the household is overpaid by 200000, and a second check for 340000 gets 201. The most that she can record is 400000, which hides the overpayment. Likewise, if a payment on an overpaid policy is corrected to 0 by mistake, it can't be put back. The ticket says that the amount may be higher, and names no such refusal. Should a correction be let through, perhaps only a manager's?
2. **A confirmed repeat stays settled when its original falls outside every event, so the damage is paid on neither.** Gale covers the 1st and 2nd. A $5,000 roof is reported on each day, and the second is confirmed as a repeat. Gale is then redefined as the 2nd alone. The first claim becomes `unmatched`, the second stays `repeat` under Gale, and what's payable goes from 400000 to 0. The result lists the policy, but has 0 waiting and 0 flagged, so limits of 0 on those don't stop it. Should the repeat be flagged, as it is when its original is withdrawn?
3. **A pasted policy number can make a second policy, whose claims are never compared with the first's.** "HO-1" and "HO-1" followed by U+200B are both accepted, and the same roof counts on each. So are "HO 1" with one space, two spaces or a no-break space, and a number that's only U+200B. Should numbers be compared as references and addresses are?
4. **Some invisible characters still make a new payment reference.** After "check 1001", the same text between U+2066 and U+2069, or followed by U+FE0F, is recorded as another payment if that much is owed. The first two are the newer forms of the direction marks that are ignored. A correction's reason may also be just those two. Should they be ignored too?
5. **Gaps that earlier notes name are still there.** Another program that writes at repeatable read left a covered claim `unmatched`. A copy of the last release that's left running ignores corrections in `paid_cents`. A regrouping that's waiting its turn still runs after its token is revoked. An adjuster's retry gets its first reply after the policy is handed over.

### What was tried
- **Money and filing:** 23,775 random steps against a separate model, with about 5,000 regroupings of all five kinds and 1,900 attempts to correct a payment. Each regrouping was previewed, and run with choices and with limits at and just under its figures. Every status, amount and stored result agreed.
- **Input:** the edges of a correction's amount and reason, malformed numbers and JSON, NUL and other odd text, paging, ids and dates. None got a 500.
- **Strangers and repeats:** another adjuster, no token and a wrong one, a handover, and one Idempotency-Key sent 12 times at once through two copies.
- **Callers at once:** 4,000 payments and corrections on five policies through two copies, after which every total and every `before_cents` was right. Another program's writes, alone and racing, couldn't lose a correction or overpay.
- **While busy:** reads and revoking a token took under 0.2 s during four previews of 100,000 policies, and during a regrouping with 40 retries of it waiting. A merge that was killed partway left nothing, and its retry ran once.
- **Upgrading:** from the last release's real build, while that was regrouping 40,000 policies. It then wouldn't start again, as README.md says.
- **Size:** 100,000 policies, each with a payment and a third of them corrected (3 s to preview a split, and 41 s to do it), a policy with 3,000 payments, one with 500 look-alike claims, 300 earlier events in the same areas, and stale table statistics. The policy with 3,000 payments, when no other had any, slowed a preview of 100,000 to 11 s.
