# Notes

## Open questions about the spec
SPEC.md is a short brief. Each of these was decided as it says here, and the owner may want otherwise.
- **What is "the same damage"?** Two claims for the same kind of damage to the same property, which are in the same event or have the same loss date. Claims on different policies are never compared.
- **Does a flagged claim count before someone has looked at it?** No. The later report is held until a person says that it's a repeat or separate damage, since money is easier to pay late than to get back.
- **Does a waiting claim count?** No. So if it was paid before it began to wait, the policy shows as overpaid until someone chooses.
- **What about a claim that fits no event?** It's kept, and nothing is payable on it here. It's filed as soon as an event covers it.
- **Is an overpayment recovered?** The service only shows it, as a negative balance, and sets it against what becomes payable later. It has no way to record money coming back.
- **What does a merged event cover?** Every area of the originals, from the earliest day to the latest, including any days between them.
- **Are there other terms in a policy?** No. The deductible is a fixed amount, and there is no limit of cover, no policy period and one currency.

## Rules that must always hold
1. A household bears its deductible at most once per event, exact to the cent, however many claims and properties it has.
2. A claim is only filed under an event that covers its area and loss date. If two do, it waits for a person to choose.
3. The same damage isn't counted twice unless a person has said that the reports are separate.
4. A recorded payment is never changed or removed. Every change in what's payable is a separate adjustment, and those add up to what's payable.
5. A regrouping happens whole or not at all, and its result lists every policy whose payable amount changed, with its responsible adjuster.
6. No payment is recorded twice, or for more than the household is still owed.
7. An adjuster sees and changes only their own policies, and only a catastrophe manager changes events.
