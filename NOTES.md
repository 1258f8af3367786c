# Notes

## Open questions
SPEC.md is a brief, so these were decided without the owner.
- **What exactly did the older count get wrong?** There was no real module to copy. Ours rounds to a tenth of a percent, treats abstentions one way whatever the bylaws say, takes any proxy on file even when the owner voted too, and lets the first joint owner's ballot stand for the unit.
- **What happens when joint owners can't settle on a vote?** The unit abstains, and its proxy is still overridden. Some bylaws divide the share instead, which isn't offered.
- **Who is present?** Quorum is taken on each motion, from the ballots. There's no sign-in sheet, so someone who attends and doesn't vote has to be recorded as abstaining.
- **Does a building need a quorum of its own?** No. Bylaws can get that effect by measuring its approval against its whole roll.

## Rules that must always hold
1. Each unit counts at most once on a motion.
2. An owner's own ballot overrides a proxy.
3. Nobody votes for a unit except its owners and the stand-in whom they authorized.
4. Nothing is rounded. Exactly two thirds meets "at least two thirds" and fails "more than two thirds", and the margin shown is the exact one.
5. No motion passes without a quorum, or without every approval that the bylaws ask for.
6. The older count never decides a motion, and wherever its outcome differs, the report says why.
