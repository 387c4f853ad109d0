/* Just the newest caption shows, and a drag goes through it. layout.css says where. */
.captions, .captions :global(.toast) { pointer-events: none }
.captions :global(.toast ~ .toast), .captions :global(.toast button), .captions.hushed { display: none }

.captions :global(.toast) {
  margin-top: 8px;
  border: 1px solid var(--rim);
  background: #12112be6;
  color: var(--cream);
  font: italic calc(1.1 * var(--hud-rem))/1.3 var(--font-heading);
  text-align: center;
}
