.list { align-self: start }
.list > li { column-gap: 0.75rem }
