.typical { --gap: .5rem; overflow-wrap: anywhere }
.typical .median { font-size: 1.75rem; line-height: 1.2 }
