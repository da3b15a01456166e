# Notes

## Open questions
SPEC.md is silent on these. Each has the answer that the program gives today.

- **Who approves plugging beyond the limit?** Any engineer, tube by tube, including the one who set
  the limit. If it has to be someone more senior, that's a change of role on one route.
- **Is a blockage one of "the worst" readings?** Yes. A tube that a probe can't pass can't be shown
  to be sound, so it's condemned. If it's cleared, an engineer orders a retest.
- **Do diagonal tubes border each other on a square pattern?** Yes, since that's the safer reading.
- **Does the search cross a gap in the layout, such as a steam lane?** No. A gap ends a cluster just
  as the rim of the tube sheet does.

## Rules that must always hold
1. A cluster is closed only when every tube that borders it has tested sound.
2. No tube next to damage is forgotten: it's in the queue, claimed or tested.
3. A tube counts as plugged only when both ends are confirmed at the same row and position.
4. No tube is plugged beyond the engineer's limit until an engineer approves it.
5. Each of the worst tubes gets a plugging job at both ends, and no other tube gets one.
6. Two technicians never hold the same tube, and only the one who holds it reports on it.
7. A reading or a plug that was accepted is never lost.
