.strays {
  position: absolute;
  bottom: 13%;
  display: flex;
  align-items: center;
  gap: 0.15em;
  padding: 0.1em 0.45em;
  border-radius: 1em;
  background: #fffaf0;
  color: #22304a;
  font-size: clamp(0.75rem, 1.5vw, 1.05rem);
  font-weight: 700;
  pointer-events: none;
}

.left { left: 0.2rem; flex-direction: row-reverse }
.right { right: 0.2rem }
