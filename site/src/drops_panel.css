.drop-log li { flex-wrap: wrap; gap: .25rem .75rem }
.drop-log li > div { flex: 1 1 16rem }
.drop-log p { margin: 0 }
.drop-log small { white-space: normal }
