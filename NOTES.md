# Notes

## Open questions about the spec
- **Who is "everyone" if someone left an idea out?** That person abstains, so a pair is judged by
  those who placed both ideas, even if that's one person. The report keeps such pairs apart from
  those that the whole team voted on, and says who voted.
- **Where is a name that has no marker?** At its middle, since that's the only point that stays put
  when an axis is reversed. So names of different lengths that start in one column aren't tied.
- **Is a name that's right above another one idea or two?** The text can't always tell. README.md
  gives the rule, and a guess is always reported.

## Rules that must always hold
1. Stretching my chart never changes my rankings.
2. Reversing a labeled axis never changes my rankings.
3. Ideas that I put at the same height, or in the same column, are tied on that axis, whatever order
   they're read in.
4. If I leave an idea out, it gets no vote from me, for it or against it.
5. An idea is said to beat another exactly when everyone who placed both rated it both easier and
   better. A tie isn't a win.
6. Nothing that I typed is dropped silently. If my chart can't be read, or a part is left out, I'm
   told where.
