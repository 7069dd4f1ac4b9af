# Notes

## Open questions about the spec
None.

## Rules that must always hold
1. A policy bears its deductible at most once per event, exact to the cent, however many claims and properties it has.
2. A claim is only filed under an event that covers its area and loss date. If two do, it waits for a person to choose.
3. The same damage isn't counted twice unless a person has said that the reports are separate.
4. A recorded payment is never changed or removed, and a correction is a separate record. Every change in what's payable is a separate adjustment, and those add up to what's payable.
5. A regrouping happens whole or not at all, and its result lists every policy whose payable amount changed, with its responsible adjuster.
6. No payment is recorded twice, or for more than the household is still owed. Nor does a correction raise one by more than that.
7. An adjuster sees and changes only their own policies, and only a catastrophe manager changes events.
8. A split never leaves a claim that had an event to fit, and isn't withdrawn, with none.
9. A split never takes a claim that's filed under the storm, and isn't withdrawn, out of all its parts.
10. A split that's otherwise valid, and whose parts cover the claims in rule 9, is accepted, or told to retry because the line of regroupings is full.
11. A regrouping never keeps anyone from reading, or the admin from revoking a token. Once revoking or replacing a token has succeeded, the old one starts no more requests.
12. No claim is shown as a settled repeat of an original that's out. It's out while it's withdrawn, or its amount is 0, or no event covers it though one covers the repeat.
13. If nothing is written in between, a regrouping's counts, changed policies and totals are exactly those of its preview.
14. A preview changes nothing, and keeps nobody from reading or writing.
15. No regrouping is saved that exceeds its limits, or files a claim under one of several events without a person's choice.
16. What a policy has been paid is the sum of its payments' `net_cents`, to the cent. That's the amount of a payment's latest correction, or its own if it has none.
17. Every correction of a payment stays on record, with who made it and why.
18. A report doesn't count while an earlier one of the same damage may yet be filed under its event, unless a person has called them separate. One that an older release counted is flagged at its policy's next reassessment, with the usual adjustment.
19. A report that was paid in its original's place never counts once that's back, without a new verdict. A `separate_from` that an older release stored is an ordinary verdict.

## Other rules
- "The same damage" is two claims for the same kind of damage to the same property, which are in the same event or have the same loss date. They also look alike while the earlier has no event, and the later is filed under one of its `candidates`. Claims on different policies are never compared.
- Of two such reports, the later is held until a person says that it's a repeat or separate damage, since money is easier to pay late than to get back.
- A waiting claim doesn't count. So if it was paid before it began to wait, the policy shows as overpaid until someone chooses.
- A claim that fits no event is kept, and nothing is payable on it here. It's filed as soon as an event covers it.
- An overpayment is only shown, as a negative balance, and set against what becomes payable later. There's no way to record money coming back.
- A merged event covers every area of the originals, from the earliest day to the latest, including any days between them. A claim that only the merged event covers is filed under it, so the merge can't be undone by a split while that claim lies in no part.
- A policy's only term is its deductible, a fixed amount. There is no limit of cover, no policy period and one currency.
- Ids count up across all adjusters, so gaps in their own show how many policies, properties, claims, payments, corrections and adjustments were added elsewhere, though not whose or what.
- A choice of event lapses, and the claim waits again, when a new event covers the claim or the chosen one no longer does, unless just one event is left or the regrouping's `choices` settle it. Every regrouping makes new events, so that includes redefining one of the claim's events. Correcting its date or its property's area counts too: an event is new if it didn't cover the claim just before. A person can choose again at any time.
- A flag is lifted when a regrouping, a choice of event or a correction means that the claims no longer look alike. A person's verdict lasts until a person changes it, apart from rule 19.
- Withdrawing a claim releases those that were only flagged against it.
- A verdict may name any earlier claim for the same property, whether or not it was flagged, though `repeat_of` can't name a withdrawn one.
- A policy's first payable amount is an adjustment too. A change that leaves the amount as it was writes none, and that policy isn't in a regrouping's `changed_policies`.
- A regrouping's result keeps the amounts and the adjuster of that moment, and its totals go by what had been paid then, even if a payment is corrected later.
- A regrouping's `choices` aren't kept as rules. Each becomes the manager's ordinary choice on the claims that it applies to, even a withdrawn one or a confirmed repeat.
- A name in `choices` has to be one that an event could have, so a blank or overlong one gets 400 and not `unknown_event`. A limit that's null gets 400 too.
- The limits `waiting` and `flagged` are on the result's counts, so they leave out claims that the regrouping doesn't refile.
- A regrouping that's over a limit is worked out in full before it's refused. So it holds up writes for as long as any other, and leaves gaps in the ids.
- A preview reserves nothing, not even a name.
- Correcting a deductible changes it for all of the policy's events. For a renewal on new terms, add a new policy.
- A loss date can't be in the future, which is judged in the first time zone to reach it. An event's days can.
- Policy numbers and current events' names are each unique, ignoring case and spaces at either end.
- Payments and properties that an older release stored stay, even if two match or one's text is blank. A correction may leave out such an address, or send it back unchanged. Any other text is a new address, and is compared with the policy's other properties.
- A request that has begun isn't stopped when its token is revoked, even a regrouping that's waiting its turn.
- An adjuster who repeats a write under its Idempotency-Key gets the first reply, even if the policy has since been handed over.
- A payment on the wrong policy isn't moved. Correct it to 0, and record it on the right one. Its reference stays taken on the first.
- A correction may always lower a payment, even if the policy is still overpaid afterwards.
- A correction's reason is blank if it has only white space and the invisible characters that a reference ignores.
- Limits: an amount is at most $1 billion. A policy has at most 500 properties and 500 claims, counting withdrawn ones. An event has at most 50,000 areas, and a merge or a split has 2 to 100 events. A name has at most 200 characters, and a description or a reason 2,000. A request is at most 64 KiB, or 4 MiB if it's a regrouping or a preview. Those may have 1,000 choices, and take 10 minutes, counting any wait.
