# Notes

## Open questions
SPEC.md is a brief, so these are decisions that the owner may want to change.

- **Over what period is a promise measured?** A calendar month in the client's zone. A ticket belongs to the month in which it was opened.
- **May a contract spend misses that it hasn't earned yet?** No. The allowance comes from the tickets opened so far that month, so early in a month every contract has none.
- **A share of which staff?** Of those on duty who have the skill that the late ticket needs, rounded up. So a lone expert does late tickets first, even if that costs a miss that a contract can't afford. Rounding down would let late tickets wait forever.
- **Is a contract that's already broken still protected?** Yes, like one with no misses left, since more tickets can bring it back.

## Rules that must always hold
1. My ticket's clock counts exactly my working minutes, leaving out those when a question to me was outstanding.
2. Passing a ticket to someone else never resets or stops its clock.
3. Between otherwise equal tickets, the contract with no misses left goes first.
4. Tickets that are already late keep their share of the staff.
5. A ticket is with at most one person, who is qualified and on duty. It doesn't stay with someone who hasn't accepted it or has gone home, and doesn't wait while someone who may take it is idle.
6. A contract that stays within the misses it's said to have keeps its promise.
7. Nothing that the worker has announced is forgotten, even after a crash.
