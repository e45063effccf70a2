# Notes

## Open questions
- The spec doesn't say when childhood ends. The party keeps the birthdays from 1 to 18, and a height
  at any other age is refused.
- The spec doesn't say what happens before someone's first mark or after their last, as for a
  grandson who is only nine. They follow a typical growth curve from that mark, and get no marks.
- The spec doesn't say whether someone who missed a birthday can win its crown. They can, since
  the crown would look wrong on a shorter head.

## What must always hold
1. When I'm measured, the top of my head is level with my own mark, and everyone's marks are on one
   scale.
2. I get a mark for each birthday that I was measured on, and for no other.
3. Across birthdays that I missed, I grow steadily from one real mark to the next.
4. Nobody is taller than the one who wears the crown.
5. No name on the doorframe covers another, however close the marks are.
6. Nothing that I can see jumps when the loop starts again.
7. Nobody walks through the top of the doorway, and no toddler is let go of on the way back.
