/* This has two lines whether or not the work has changed, and the button has one width, so that
   nothing moves under a thumb at the first trim. Only the title gives way. */
.entry-status { min-width: 0; max-width: 19rem; margin: 0; line-height: 1.3; white-space: normal }
.entry-status > span { flex: 1; min-width: 0 }
.entry-film, .entry-title { display: inline-block; vertical-align: top; white-space: nowrap }
.entry-film { width: 100% }
.entry-title { max-width: calc(100% - 3em); overflow: hidden; text-overflow: ellipsis }
.hand-in { flex: none; width: 5.25rem; padding-inline: 0 }

@media (width < 64rem) {
  .entry-status { order: 1; width: 100%; max-width: none }
}
