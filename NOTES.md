# Notes

## Open questions
- **How flat is flat?** A position's offset east is its difference in right ascension times the
  cosine of the patch center's declination, and north is up everywhere. That drifts from the real
  sky as a patch gets wider or nearer a pole, so a patch may be 10° across at most, and its center
  has to be within 80° of the equator. Should a tangent plane be used instead?
- **Who rejects an exposure?** The archive says so first, and the scientist may overrule it either
  way. Her verdict is kept in the plan, and never written to the archive.
- **May a nudge make a good cell fall short?** Here it may, as long as it fills more than it opens.

## Rules that must always hold
1. A cell's total is exactly the whole seconds from the working detectors that cover its center, in
   the filter that I selected. Gaps and dead areas add nothing.
2. A rejected exposure adds nothing.
3. A nudge that I'm offered always leaves fewer target cells short than there are now.
4. The pointings that I export are the ones that I planned: once they're observed, they give the
   depth that I saw.
5. My archive is never changed, and my plan is never lost without my being told.
