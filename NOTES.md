# Notes

## Open questions
SPEC.md gives no chemistry, units or file formats. A water chemist should confirm these choices before anyone doses by them.

1. **Is amine that comes back with the condensate worth counting?** It isn't counted: the amine passes through once. In a plant that reuses its condensate, the real pH and the real amine level will both be higher than predicted.
2. **Where does the acid come from?** Each line has a measured level of carbon dioxide in its condensate, and nothing else is in the water. pH is that of a sample cooled to 25 °C.
3. **What does the dosage ceiling limit?** The feed of all the amines together, for each kilogram of steam that the boiler makes. A limit on one amine has to be set through its pump's range.
4. **Which lines are return lines?** All of them. Each line condenses some steam and has a target of its own.

## Rules that must always hold
1. A recommended setting brings every return line to its pH target.
2. Every pump is set to a whole number of steps within its range, and the dose is never over the ceiling.
3. No cheaper setting would have done.
4. I'm told that a target can't be reached only when it can't. Then I'm told which line, and I get no partial dose.
5. A layout with a cycle or a stranded line gets no advice, and the message names that line.
6. No advice rests on a ratio that isn't positive, or that's outside its table's bounds.
7. A crash of the ratio module, or a bad reading, doesn't stop the advisor.
