.forgotten { overflow-wrap: anywhere }
.forgotten ul { margin: .4rem 0 0; padding-inline-start: 1.1rem; line-height: 1.8 }
