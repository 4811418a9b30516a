<style class="player">
.cornrace text, .cornrace use { display: inherit }
</style>
