main { max-width: 1720px; margin: 0 auto; padding: 14px clamp(8px, 2vw, 16px) }
.screen { margin: 0; padding: 0 }
.alert { margin-bottom: 14px }

/* Two spellings may differ only by a second space. */
.repeat { white-space: pre-wrap }

@media print {
  main { padding: 0 }
}
