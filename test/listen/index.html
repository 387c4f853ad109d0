<!doctype html>
<!-- recorder.js opens the game here, in a frame. -->
<main></main>
