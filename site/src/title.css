.title {
  position: fixed;
  inset: 0;
  display: flex;
  flex-direction: column;
  justify-content: safe center;
  gap: 24px;
  padding: 24px 5vw;
  overflow-y: auto;
  background: linear-gradient(90deg, #12112bf5, #12112bd9 calc(5vw + 330px), transparent calc(5vw + 560px));
}

h1 { margin: 0; font: 700 clamp(2.4rem, 11vmin, 5.4rem)/.95 var(--font-heading); text-shadow: 0 2px 18px var(--night) }
h1 small { display: block; color: var(--cream); font: italic 400 .4em/1.3 var(--font-heading) }
h1 span { display: block; color: var(--flame) }

.title :global(.sound) { position: absolute; top: 10px; right: 10px; width: 42px; height: 42px }

.invitation { display: grid; gap: 14px; max-width: 26rem }
p { margin: 0 }
.lead { font: italic 1.35rem/1.25 var(--font-heading) }
.flame { color: var(--flame) }
.frost { color: var(--frost) }

.sizes { display: grid; grid-template-columns: repeat(3, 1fr); gap: 8px; margin-top: 8px }
.sizes button { flex-direction: column; justify-content: start; gap: 2px; height: auto; padding: 10px 4px }
.sizes [aria-pressed=true] { border-color: var(--flame); box-shadow: inset 0 0 0 1px var(--flame); color: var(--flame) }
.sizes small { color: var(--dim) }
.entrance { display: grid; grid-template-columns: auto 1fr; gap: 8px }
.haunted { display: flex; align-items: center; gap: 8px; margin: 0; padding: 0 12px; font-weight: 600; cursor: pointer }
.haunted input { margin: 0 }
.enter { padding-inline: 8px; height: 52px; font-size: 1.15rem; font-weight: 700 }

@media (max-width: 640px) {
  .title {
    justify-content: space-between;
    background: linear-gradient(#12112bcc, transparent 30% 48%, #12112bee 62%);
    text-align: center;
  }

  h1 { position: relative }

  /* In a short window the words reach up over the corn and the scarecrow, so they bring their own shade. */
  .invitation { margin-inline: auto; border-radius: 14px; background: #12112be0; box-shadow: 0 0 14px 14px #12112be0 }
  .lead { font-size: 1.15rem }
}

@media (max-height: 480px) {
  .title, .invitation { gap: 8px }
  .title { padding-block: 10px }
  h1 { font-size: 2rem }
  h1 small, h1 span { display: inline; font: inherit }
  .lead { font-size: 1.15rem }
}
