.leads { display: grid; grid-template-columns: repeat(auto-fill, minmax(min(19rem, 100%), 1fr)); gap: 1rem }
h3 { margin: 0 }
li p { margin-block: .25rem }
li:last-child { padding-bottom: 0 }
