.lanterns {
  display: flex;
  gap: 0.9rem;
  margin-block: 0.6rem;
}

.lanterns span {
  width: 1.4rem;
  height: 1.8rem;
  border: 1.5px solid var(--edge);
  border-radius: 45%;
  transition: background 0.3s, box-shadow 0.3s;
}

.lanterns .current { border-color: var(--lantern) }

.lanterns .lit {
  border-color: transparent;
  background: var(--lantern);
  box-shadow: 0 0 1rem var(--lantern);
}

.ear {
  width: min(11rem, 27vw);
  min-height: 3.8rem;
  padding-inline: 0;
  font-size: 1.2rem;
}

@media (forced-colors: active) {
  .lanterns span {
    forced-color-adjust: none;
    border-color: CanvasText;
  }

  .lanterns .current { border-width: 4px }
  .lanterns .lit { box-shadow: none }
}
