# Notes

## Open questions about the spec
None.

## Rules that must always hold
README.md explains the words that these use, such as an original that's "out" or "back".

1. A policy bears its deductible at most once per event, exact to the cent, however many claims and properties it has.
2. A claim is only filed under an event that covers its area and loss date. If several do, it waits for a person to choose, even in a regrouping.
3. The same damage isn't counted twice unless a person has said that the reports are separate. Without that verdict, a report doesn't count while an earlier one of the same damage may yet be filed under its event. One that an older release counted is flagged at its policy's next reassessment.
4. No claim is shown as a settled repeat of an original that's out.
5. A report that was paid in its original's place never counts once that's back, without a new verdict. That leaves out one that an older release freed, as README.md says.
6. Every change in what's payable is a separate adjustment, and those add up to what's payable.
7. A recorded payment is never changed or removed. Each correction is a separate record, which stays too, with who made it and why.
8. No payment is recorded twice, or for more than the household is still owed. Nor does a correction raise one by more than that.
9. What a policy has been paid is the sum of its payments' `net_cents`, to the cent.
10. A regrouping happens whole or not at all, and is never saved if it exceeds its limits. Its result lists every policy whose payable amount changed, with its responsible adjuster.
11. A split never takes a claim that's filed under the storm out of all its parts, or leaves any claim that had an event to fit with none, unless the claim is withdrawn. An otherwise valid split that covers the storm's own claims is accepted, or told to retry because the line of regroupings is full.
12. A regrouping never keeps anyone from reading, or the admin from revoking a token.
13. A preview changes nothing, and keeps nobody from reading or writing. If nothing is written in between, its regrouping has exactly its counts, changed policies and totals.
14. An adjuster sees and changes only their own policies, and only a catastrophe manager changes events.
15. Once revoking or replacing a token has succeeded, the old one starts no more requests.

## Other rules

### Policies and properties
- A policy's only term is its deductible, a fixed amount. There is no limit of cover, no policy period and one currency.
- Correcting a deductible changes it for all of the policy's events. For a renewal on new terms, add a new policy.
- Policy numbers and current events' names are each unique, ignoring case and spaces at either end.
- Payments and properties that an older release stored may match each other, or have blank text. A correction may leave out such an address, or send it back unchanged. Any other text is a new address, and is compared with the policy's other properties.

### Filing claims
- A loss date can't be in the future, which is judged in the first time zone to reach it. An event's days can.
- A claim that fits no event is kept, and is filed as soon as an event covers it.
- If a claim was paid before it began to wait, the policy shows as overpaid until someone chooses its event.
- A choice of event lapses, and the claim waits again, when a new event covers the claim or the chosen one no longer does, unless just one event is left or the regrouping's `choices` settle it. Every regrouping makes new events, so that includes redefining one of the claim's events. Correcting its date or its property's area counts too: an event is new if it didn't cover the claim just before. A person can choose again at any time.

### Repeated reports
- "The same damage" is two claims for the same kind of damage to the same property, which are in the same event or have the same loss date. They also look alike while the earlier has no event, and the later is filed under one of its `candidates`. Claims on different policies are never compared.
- Of two such reports, it's the later that's held, since money is easier to pay late than to get back.
- A flag is lifted when a regrouping, a choice of event or a correction means that the claims no longer look alike. Withdrawing a claim releases those that were only flagged against it.
- A verdict may name any earlier claim for the same property, whether or not it was flagged. It lasts until a person changes it, apart from rule 5.
- A `separate_from` is an ordinary, lasting verdict if no event covers either claim, and the original isn't withdrawn or 0, since that original isn't out. Both claims count once an event covers them.
- So is one on a withdrawn claim that the report was only flagged against. Reinstating that claim counts both.

### Money
- A policy's first payable amount is an adjustment too. A change that leaves the amount as it was writes none, and that policy isn't in a regrouping's `changed_policies`.
- An overpayment is only shown, as a negative balance, and set against what becomes payable later. There's no way to record money coming back.
- A payment on the wrong policy isn't moved. Correct it to 0, and record it on the right one. Its reference stays taken on the first.
- A correction may always lower a payment, even if the policy is still overpaid afterwards.
- A correction's reason is blank if it has only white space and the invisible characters that a reference ignores.

### Regroupings
- A merged event covers every area of the originals, from the earliest day to the latest, including any days between them. A claim that only the merged event covers is filed under it, so the merge can't be undone by a split while that claim lies in no part.
- A regrouping's result keeps the amounts and the adjuster of that moment, and its totals go by what had been paid then, even if a payment is corrected later. It shows each policy's present number.
- A regrouping's `choices` aren't kept as rules. Each becomes the manager's ordinary choice on the claims that it applies to, even a withdrawn one or a confirmed repeat.
- A name in `choices` has to be one that an event could have, so a blank or overlong one gets 400 and not `unknown_event`. A limit that's null gets 400 too.
- The limits `waiting` and `flagged` are on the result's counts, so they leave out claims that the regrouping doesn't refile.
- A regrouping that's over a limit is worked out in full before it's refused. So it holds up writes for as long as any other, and leaves gaps in the ids.
- A preview reserves nothing, not even a name.

### Callers and sizes
- Ids count up across all adjusters, so gaps in their own show how many policies, properties, claims, payments, corrections and adjustments were added elsewhere, though not whose or what.
- A request that has begun isn't stopped when its token is revoked, even a regrouping that's waiting its turn.
- An amount is at most $1 billion. A policy has at most 500 properties and 500 claims, counting withdrawn ones. An event has at most 50,000 areas, and a merge or a split has 2 to 100 events. A name has at most 200 characters, and a description or a reason 2,000.
- A request is at most 64 KiB, or 4 MiB if it's a regrouping or a preview. Those may take 10 minutes, counting any wait.
