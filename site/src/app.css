main { max-width: 1720px; margin: 0 auto; padding: 14px clamp(8px, 2vw, 16px) }
.screen { margin: 0; padding: 0 }
.alert { margin-bottom: 14px }

@media print {
  main { padding: 0 }
}
