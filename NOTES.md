# Notes

## Open questions about the spec
- **Should a holder also keep clear of metal that hasn't been cut?** The spec protects only the
  finished part and the chuck, so only those two stop a tool. The report warns where a step's cut
  can't be made without its holder entering stock that's still there when the step ends.
- **Which cross-section is meant?** Areas are of the half section, from the axis outward, since
  that's what a profile describes. The stock's is its radius times its length.

## Rules that must always hold
1. Neither a tool nor its holder ever enters the finished part or the chuck.
2. A tool goes as deep as it safely can, so a groove is only called out of reach if it is.
3. The area removed and the area remaining add up exactly to the starting stock.
4. A tool is in the sequence only if it removes something new.
5. Keeping the sequence short never leaves metal, beyond the tolerance, that some tool could remove.
