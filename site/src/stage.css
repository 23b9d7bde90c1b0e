/* A wall that the troupe has come through would hide them. */
.passed { opacity: 0; animation: fade 500ms ease-out; }

@keyframes fade {
  from { opacity: 1; }
}
