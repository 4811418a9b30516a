<style class="player">
.cornrace text, .cornrace use { display: inherit }
.cornrace:not(:has(+ g)) { display: none }
</style>
<script class="player">
{
  // The clock runs on while a browser is busy, so this lets it gain only a stride at each frame.
  const race = document.currentScript.parentNode, svg = race.ownerSVGElement;
  const stride = race.dataset.strideMs / 1000, end = race.dataset.endMs / 1000;
  let shown = -2 * stride;  // The first frame is the slowest, so the race starts at the second.

  const watch = () => {
    const now = svg.getCurrentTime();
    shown = svg.animationsPaused() ? now : Math.min(now, shown + stride);
    if (now > shown) svg.setCurrentTime(Math.max(shown, 0));
    if (end > shown) requestAnimationFrame(watch);
  };

  // The clock starts only when the whole page has loaded.
  const start = () => {
    const is_loaded = document.readyState == "complete";
    race.style.display = is_loaded ? "" : "none";
    if (is_loaded) requestAnimationFrame(watch);
  };

  start();
  document.addEventListener("readystatechange", start);
}
</script>
