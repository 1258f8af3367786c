# Notes

## Open questions
None.

## Rules that must always hold
1. Each unit counts at most once on a motion. Yes, no, abstain, absent and suspended add up to the whole roll, by shares and by units.
2. An owner's own ballot overrides a proxy, and is the unit's vote unless a joint owner disagrees or the unit's vote is suspended.
3. Nobody votes for a unit except its owners and the stand-in whom they authorized. A proxy that any of its rows revokes by the meeting's day authorizes nobody.
4. Nothing is rounded. Exactly two thirds meets "at least two thirds" and fails "more than two thirds", and the margin shown is the exact one.
5. No motion passes without a quorum, or without every approval that the bylaws ask for, even a tied one on the chair's yes.
6. The older count never decides a motion, and wherever its outcome differs, the report says why.
7. No report counts a stand-in's ballot for a unit that also has a stranger's ballot on that motion.
8. No row of a CSV file is lost inside another.
9. No report is printed from a roll that disagrees with the buildings or the total that the bylaws give.
10. A unit loses its vote only if its overdue charges exceed the bylaws' amount and the motion isn't exempt. No ballot for it then changes an exact figure or the exact outcome.
11. The casting vote is never added to a tally or to what a threshold has, and never changes the exact outcome of a motion that isn't tied.
12. Spaces in a name, or around an id, never change a count.
13. A ballot in several names counts just as a row for each would.

## Other rules
### The count
- Quorum is taken on each motion, from the ballots. So someone who attends and doesn't vote has to be recorded as abstaining.
- A building needs no quorum of its own. Bylaws can get that effect by measuring its approval against its whole roll.
- A percentage in the bylaws is taken literally: 66.7% is not 2/3.
- A threshold is never met by no votes at all, so a motion fails if everyone abstains, or if nobody votes in a building whose approval it needs, even one whose units are all suspended.
- Joint owners who can't settle on a vote abstain. Their share isn't divided, and their proxy is still overridden.
- One casting vote settles every threshold that's tied on its motion, as when both the shares and the units are level.
- Suspended units are listed even if every motion is exempt.

### Proxies
- A unit's latest properly signed proxy replaces its earlier ones, and revoking it doesn't revive them.
- A proxy is good from the day it's signed through `valid_days` days later. One that's revoked on the day of the meeting doesn't count.
- A holder who is over the limit keeps the earliest proxies. One that an owner overrides, that's for a suspended unit or that's for the holder's own unit still counts toward the limit.
- If several of one holder's proxies for a unit were refused, one reason is shown, which is that of the one signed last. So a revoked proxy whose last row is badly signed is listed as lacking a signature.

### The older count
- Of its six mistakes, only ignoring arrears gives a suspended unit a vote, or puts it back in a total.
- A recount with some or all of its other mistakes, but not that of ignoring the chair, lets the casting vote decide any exact tie in its own figures. Figures that only round to 50.0% are no tie.
- It's given the same checked records as the exact count, so the spelling of a name never makes them differ.

### Names and ids
- Invisible characters don't count in a name. Any dash or minus sign is a hyphen, and an okina, a prime or an acute or grave accent by itself is an apostrophe. Accents on letters count, but the dot on an i doesn't.
- The report prints a name as it was first written, with one plain space between its words.
- Between semicolons, a name that's only a zero-width space is skipped on a ballot or among a proxy's signers, but is refused on the roll.
- The spaces that are ignored around an id are Unicode's white space and U+001C to U+001F. A zero-width character is part of the id.

### What stops the count
- An unknown unit, motion, kind, building or JSON field stops it, and so does a second ballot from one person for the same unit and motion.
- The words in the JSON files are in lower case, so a casting vote of "Yes" is refused.
- A threshold of 0, above 100% or of "more than 100%" is refused, as are bylaws with no quorum rule.
- Shares are above 0, have at most 9 decimal places and total at most four billion. Any other roll is refused, and never rounded.
- Money that's written with a third decimal place is refused even if that's 0, since "1.500" may mean fifteen hundred.
- A CSV cell with a space outside its quotes is refused.
- A mistake within the roll, such as "west" beside "West", is reported before any disagreement with the bylaws.
