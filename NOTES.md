# Notes

## Open questions
SPEC.md is a brief, so these are decided as follows until the owner says otherwise.

- **Which route does a destination follow?** The quickest open one. There's no way to sign a slower, scenic route to the same place.
- **Which walking times?** DIN 33466, for each path by itself, rounded up for the plate.
- **How many is "a few"?** Four destinations to an arm, unless the cartographer sets another number.
- **What's a plate?** All the wording on one arm, so one changed time replaces the whole plate.
- **What's a closure compared with?** The working schedule. If that has edits that aren't approved yet, it differs from the plates that stand outside.
- **May a schedule be approved while a closure cuts a place off?** Yes, with a warning. The name is left off the posts that can't reach it, and returns when the path reopens.
- **Who may connect?** Anyone on the same machine, with no sign-in. There's one network for each server.

## What must always hold
1. Once a destination appears, it appears at every later junction on the way there.
2. Following a destination never leads in a circle, or onto a closed path.
3. Signed times never increase along the route, and never promise a quicker walk than was calculated.
4. An overfull arm is reported, and a schedule that has one is never approved.
5. Trying a closure changes nothing, and confirming it changes exactly the plates that were listed.
6. An edit that was answered with OK is never lost.
