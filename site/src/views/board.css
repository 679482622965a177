.frame {
  background: radial-gradient(circle at 40% 25%, #1b2d2b, var(--board) 75%);
  border-radius: 20px;
  box-shadow: 0 0 0 1px #000, 0 0 0 5px #3a2a1c, 0 0 0 6px #5b432b, 0 24px 50px #000a;
}

/* The drawing has to fill the element exactly, since the pointer's position is scaled by its width. */
svg {
  display: block;
  width: 100%;
  border-radius: 20px;
  user-select: none;
}
