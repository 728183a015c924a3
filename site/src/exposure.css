.exposure { display: flex; height: var(--strip-height, 28px); outline: 1.5px solid; outline-offset: -1px; border-radius: 2px }

.block {
  position: relative;
  display: flex;
  background: color-mix(in srgb, currentColor 15%, transparent);
  box-shadow: inset 1.5px 0;
}

.key { background: #3b362f12 }
i { flex: 1; box-shadow: inset -1px 0 #3b362f24 }
b { position: absolute; inset: 0; display: grid; place-content: center; font-size: 0.8rem; line-height: 1 }
