# Notes

## Rules that must always hold
1. A formula that's printed equals my sum, for every length that it says it covers.
2. No formula is printed until it has been checked as an exact identity, and every equation in its
   proof is true.
3. If my term, as I typed it, is undefined anywhere in the range, I'm told where and get no formula,
   even if the trouble would cancel.
4. I'm told that there's no formula only if none of that kind exists, and I'm told which kind.
5. A term that the command can't handle is refused. It's never misread, and never gets a verdict.
