/* In the table, this lies above the link that covers its row. On a phone, it's scrolled clear of
   the replay's slider. */
.try-again { position: relative; z-index: 1; scroll-margin-top: 4.5rem }
