.marking { width: 100%; max-width: 33rem; margin-inline: auto }
.can-mark { cursor: crosshair; touch-action: none }
