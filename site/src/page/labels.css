.label {
  position: fixed;
  display: grid;
  place-content: center;
  border-radius: 1em;
  background: #0b0a12e8;
  font-size: 14px;
  pointer-events: none;
}

.cathode { color: #61ceff; }
.anode { color: #f97ced; }
