.page { position: relative; }

textarea {
  --line: 2.25rem;
  display: block;
  width: 100%;
  height: calc(var(--line) * 4);
  padding: 0 8px 0 44px;
  border: 0;
  border-radius: 0;
  outline: 0;
  background:
    linear-gradient(90deg, transparent 30px, #e0968a 30px 32px, transparent 32px),
    linear-gradient(transparent calc(100% - 1px), #a9c2c4 0) 0 0 / 100% var(--line) local;
  box-shadow: none;
  font-size: 1.5rem;
  line-height: var(--line);
  word-spacing: 0.25em;
  resize: none;
  field-sizing: fixed;
}

@media (max-width: 700px) {
  textarea { --line: 1.8rem; height: calc(var(--line) * 3); font-size: 1.2rem; }
}
