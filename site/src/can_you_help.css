.appeals small { white-space: normal }
.appeals li > div { flex-basis: 16rem }
