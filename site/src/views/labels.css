svg { position: absolute; inset: 0; width: 100%; height: 100%; pointer-events: none; }
text { fill: #93a1b4; font-size: 4px; }
.middle { text-anchor: middle; }

@media (max-width: 640px) {
  text { font-size: 6px; }
}
