.stamp {
  display: inline-block;
  padding: 0 0.5em;
  border: 4px double;
  border-radius: 6px;
  font: 800 1.1rem/1.45 var(--font-heading);
  letter-spacing: 0.14em;
  text-transform: uppercase;
  white-space: nowrap;
  opacity: 0.9;
}
.open { color: var(--green) }
.called-off { display: grid; justify-items: center; color: var(--red); text-align: center; overflow-wrap: anywhere }
.called-off .stamp { font-size: 0.7rem; rotate: -2deg }
.called-off small { font-size: 0.75rem; color: inherit }
.pencil { font: italic 0.9rem/1.2 var(--font-heading); color: var(--pencil); text-align: center }
.urgent { color: var(--red) }
