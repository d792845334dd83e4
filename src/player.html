<style>
  body { display: flex; flex-direction: column; height: 100vh; margin: 0; background: #030d17; }
  img { flex: 1; min-height: 0; width: 100%; object-fit: contain; }
  nav { display: flex; gap: 1em; padding: 0.5em 1em; color-scheme: dark; }
  button { width: 5em; }
  #position { flex: 1; }
</style>
<script>
  const picture = document.querySelector("img");
  const button = document.querySelector("button");
  const position = document.querySelector("#position");
  const frameRate = Number(document.querySelector("#frame-rate").value);
  const frameCount = Number(position.max);
  let isPlaying = true, startTime = performance.now(), startFrame = 1, shownFrame = 1;

  function restartClock() {
    startTime = performance.now();
    startFrame = position.valueAsNumber;
  }

  // The clock chooses the frame, so a slow machine skips frames and keeps the running time.
  function update() {
    if (isPlaying) {
      const elapsed = Math.floor((performance.now() - startTime) * frameRate / 1000);
      position.value = (startFrame - 1 + elapsed) % frameCount + 1;
    }
    if (picture.complete && position.valueAsNumber !== shownFrame) {
      shownFrame = position.valueAsNumber;
      picture.src = "frame-" + String(shownFrame).padStart(6, "0") + ".svg";
    }
    requestAnimationFrame(update);
  }

  position.addEventListener("input", restartClock);
  button.addEventListener("click", () => {
    isPlaying = !isPlaying;
    button.textContent = isPlaying ? "Pause" : "Play";
    restartClock();
  });
  update();
</script>
