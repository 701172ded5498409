<style>
.guess { fill: none; stroke: #1f6fc4; stroke-width: 2.5; stroke-dasharray: 10 3 2.5 3 }
</style>
