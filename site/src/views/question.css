.quiz { display: grid; gap: 0.4rem; padding-top: 0.6rem; border-top: 1px solid #263040; outline: 0; }
.choices { display: flex; gap: 0.4rem; }
.choices button { flex: 1; }
