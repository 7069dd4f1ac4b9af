# Reviews

## 2027-01-07, at 95eee6f (after payment corrections)
**No bug found.** Everything below was seen on the built server, on Postgres 15.

### For the owner to decide
Each follows README.md or NOTES.md, but could hurt someone. The worst is first.

1. **A check that was typed too small can't always be put right, and the policy then shows money owed that was already sent.** This is the open question in NOTES.md. It also catches a check that was the right size when it was sent. With 600000 payable, as in the ticket's cases, Ann sends $6,000 and types 60000. Wind is then withdrawn, so 400000 is payable. Her correction to 600000 gets 409 `more_than_owed`. The balance stays at 340000, though the household is overpaid by 200000, and a second check for 340000 gets 201. The most that she can record is 400000, which hides the overpayment. Likewise, if a payment on an overpaid policy is corrected to 0 by mistake, it can't be put back. The ticket says that the amount may be higher, and names no such refusal. Should a correction be let through, perhaps only a manager's?
2. **A confirmed repeat stays settled when its original falls outside every event, so the damage is paid on neither.** Gale covers the 1st and 2nd. A $5,000 roof is reported on each day, and the second is confirmed as a repeat. Gale is then redefined as the 2nd alone. The first claim becomes `unmatched`, the second stays `repeat` under Gale, and what's payable goes from 400000 to 0. The result lists the policy, but has 0 waiting and 0 flagged, so limits of 0 on those don't stop it. Should the repeat be flagged, as it is when its original is withdrawn?
3. **A pasted policy number can make a second policy, whose claims are never compared with the first's.** "HO-1" and "HO-1" followed by U+200B are both accepted, and the same roof counts on each. So are "HO 1" with one space, two spaces or a no-break space, and a number that's only U+200B. Should numbers be compared as references and addresses are?
4. **Some invisible characters still make a new payment reference.** After "check 1001", the same text between U+2066 and U+2069, or followed by U+FE0F, is recorded as another payment if that much is owed. The first two are the newer forms of the direction marks that are ignored. A correction's reason may also be just those two. Should they be ignored too?
5. **Gaps that earlier notes name are still there.** Another program that writes at repeatable read left a covered claim `unmatched`. A copy of the last release that's left running ignores corrections in `paid_cents`. A regrouping that's waiting its turn still runs after its token is revoked. An adjuster's retry gets its first reply after the policy is handed over.

### What was tried
- **Money and filing:** 23,775 random steps against a separate model, with about 5,000 regroupings of all five kinds and 1,900 attempts to correct a payment. Each regrouping was previewed, and run with choices and with limits at and just under its figures. Every status, amount and stored result agreed.
- **Input:** the edges of a correction's amount and reason, malformed numbers and JSON, NUL and other odd text, paging, ids and dates. None got a 500.
- **Strangers and repeats:** another adjuster, no token and a wrong one, a handover, and one Idempotency-Key sent 12 times at once through two copies.
- **Callers at once:** 4,000 payments and corrections on five policies through two copies, after which every total and every `before_cents` was right. Another program's writes, alone and racing, couldn't lose a correction or overpay.
- **While busy:** reads and revoking a token took under 0.2 s during four previews of 100,000 policies, and during a regrouping with 40 retries of it waiting. A merge that was killed partway left nothing, and its retry ran once.
- **Upgrading:** from the last release's real build, while that was regrouping 40,000 policies. It then wouldn't start again, as README.md says.
- **Size:** 100,000 policies, each with a payment and a third of them corrected (3 s to preview a split, and 41 s to do it), a policy with 3,000 payments, one with 500 look-alike claims, 300 earlier events in the same areas, and stale table statistics. The policy with 3,000 payments, when no other had any, slowed a preview of 100,000 to 11 s.
