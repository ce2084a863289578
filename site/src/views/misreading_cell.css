.handwriting { font-size: 1.1rem; }
.handwriting, .typewritten { overflow-wrap: anywhere; white-space: normal; }
