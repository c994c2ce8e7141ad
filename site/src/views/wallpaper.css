svg {
  position: absolute;
  inset: 0;
  z-index: -1;
  width: 100%;
  height: 100%;
  background: linear-gradient(#153d46, #2c6d70 50%, #8fa583 72%, #e8b877 84%);
}
