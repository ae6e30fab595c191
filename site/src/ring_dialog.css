.candidate { align-items: center }
.candidate > div { flex-basis: 10rem }
