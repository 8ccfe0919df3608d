.form-dialog { width: min(34rem, 100vw - 1rem) }
