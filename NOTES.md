# Notes

## Open questions
- **How is ruby marked?** SPEC.md doesn't say. This reads the plain-text notation that Aozora Bunko made common, `漢字《かんじ》` and `｜base《reading》`. Any other markup, such as HTML or Aozora's `［＃…］` notes, is ordinary text, and may be divided.
- **Which vertical features matter?** SPEC.md names none. This has four, and works out from the text which are needed: `ruby`, `vertical_forms`, `tate_chu_yoko` and `sideways`.
- **May the helper change beside punctuation?** Here it may, since pieces are taken to be runs within a line, and not lines. Forbidding it would leave `「𠮷」` unset whenever the helper that has 𠮷 has no brackets.

## Rules that always hold
1. A character is never separated from its variant marker or its ruby.
2. A character is never replaced by a look-alike. A helper is only given what it announced, exactly, and whatever nobody can set is listed.
3. The pieces rejoin to exactly the original text.
4. A passage stays whole whenever one helper can handle it.
5. A divided passage changes helper as few times as it can.
6. A restarted helper is given nothing until it has announced its coverage again, and nothing that was planned for its old coverage.
