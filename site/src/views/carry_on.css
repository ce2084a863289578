.resume { position: absolute; top: 50%; left: 50%; padding: 0.7rem 1.6rem; font-size: 1.1rem; translate: -50% -50%; }
.shield { position: fixed; width: 80px; height: 80px; translate: -50% -50%; touch-action: manipulation; }
