/* A screen reader has to know of this before the notice comes, so it's never hidden. */
.status-line:empty { position: absolute; }
.status-line .notice { padding-left: 0.6rem; border-left: 3px solid #6cc4ee; color: inherit; }
