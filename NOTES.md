# Notes

## Open questions
- **How is markup declared as trusted?** The spec doesn't say. Here it's `Markup(…)`, `mark_safe(…)`, a parameter annotated `Markup`, or the comment `# html: trusted`.
- **Does trusting a template cover the values in it,** as in `Markup(f"<b>{name}</b>")`? Passing `name` could hide a bug, and asking for escaping could spoil trusted markup. So an unescaped one is reported as uncertain.
- **Does a constant need escaping?** One that fills a blank is judged by the characters that it has, so `"Hello"` passes and `"Q&A"` doesn't. A function that the scripts only call with constants is only checked for those.

## Rules that must always hold
1. A blank passes only if every traced route escapes its value in the way that its position requires.
2. A value that passes reaches the reader intact: no garbled ampersand, and no quotation mark that ends its attribute.
3. A value that's escaped once, in the right way, isn't reported.
4. I'm never told to escape markup that I declared as trusted.
5. If branches leave the markup around a blank in different states, the blank is reported as uncertain.
6. The command exits with 0 only if every blank passes.
7. My scripts are read, and never run or changed.
