header > label { margin-inline-end: .75rem }
