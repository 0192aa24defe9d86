p { margin: 0; white-space: normal; overflow-wrap: anywhere }
a { font-weight: 600 }
