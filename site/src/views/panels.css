.scene { position: relative; container-type: inline-size }
.picture { position: relative }

.speech {
  position: absolute;
  z-index: 1;
  max-width: 24%;
  margin: 0;
  padding: 0.45em 0.9em;
  border: 2px solid var(--ink);
  border-radius: 1.3em;
  background: white;
  font-size: 1.8cqw;
  font-weight: 700;
  line-height: 1.2;
  text-align: center;
  text-wrap: balance;
}

/* On a wide screen, the tail shows who is speaking. */
.speech b { position: absolute; opacity: 0; pointer-events: none }

.speech::after {
  content: "";
  position: absolute;
  width: 0.8em;
  height: 0.8em;
  border: solid var(--ink);
  border-width: 0 0 2px 2px;
  background: white;
}

.ringmaster { right: 1%; bottom: 83% }
.ringmaster::after { right: 1.4em; top: 100%; transform: translateY(-42%) rotate(-45deg) }
.mirrored .ringmaster { right: auto; left: 1% }
.mirrored .ringmaster::after { right: auto; left: 1.4em }

.clown { left: calc(var(--clown-at) + 7.5%); top: 29%; translate: 0 -30% }
.clown::after { right: 100%; top: 50%; transform: translate(42%, -50%) rotate(45deg) }
.mirrored .clown { left: auto; right: calc(107.5% - var(--clown-at)) }
.mirrored .clown::after { right: auto; left: 100%; transform: translate(-42%, -50%) rotate(-135deg) }

@media screen and (max-width: 640px) {
  .scene .speech {
    position: static;
    max-width: none;
    padding: 0.2em 0.7em;
    border: 0;
    border-radius: 0;
    font-size: 0.85rem;
    font-weight: 400;
    text-align: left;
    translate: none;
  }

  .speech b { position: static; opacity: 1 }
  .speech::after { display: none }
}
