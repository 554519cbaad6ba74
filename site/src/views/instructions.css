ol { display: grid; gap: 0.7rem; margin-block: 1rem; padding-left: 1.4rem; }
b, li::marker { color: #a32a19; font-weight: 700; }
