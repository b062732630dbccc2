svg { position: absolute; inset: 0; width: 100%; height: 100%; pointer-events: none; }
text { fill: #b4c0d0; font-size: 4px; }
.note { fill: #76839a; font-size: 3.4px; }
.middle { text-anchor: middle; }

@media (max-width: 640px) {
  text { font-size: 6px; }
  .middle { font-size: 4.6px; }
  .note { display: none; }
}
