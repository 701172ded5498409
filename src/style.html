<style>
svg { font-family: Helvetica, Arial, "Liberation Sans", sans-serif; font-size: 13px; fill: #1f2937 }
.paper { fill: #fff }
.title { font-size: 22px; font-weight: bold }
.quiet { fill: #5b6472 }
.small, .date, .clock { font-size: 11px }
.date { font-weight: bold; text-anchor: middle }
.clock { fill: #5b6472; text-anchor: middle }
.lane { stroke: #dde2e9; stroke-width: 7; stroke-linecap: round }
.dot { fill: #475569 }
.line { stroke: #cbd2dc; stroke-width: 2 }
.band { fill: #fdeceb }
.flag { fill: #c0261d; font-size: 10px; font-weight: bold; text-anchor: middle }
.arc { fill: none; stroke-width: 2 }
.arc.customer { stroke: #475569 }
.arc.agent { stroke: #1f6fc4; stroke-width: 2.5 }
.arc.note { stroke: #b7791f; stroke-dasharray: 6 4 }
.arc.auto { stroke: #8b95a3; stroke-dasharray: 2 3 }
.mark { stroke-width: 1.5 }
.mark text { stroke: none; fill: #1f2937; font-weight: bold; text-anchor: middle }
.mark.customer { fill: #fff; stroke: #475569; stroke-width: 2 }
.mark.unanswered { fill: #d92d20 }
.mark .halo { fill: none; stroke: #d92d20 }
.mark.agent { fill: #1f6fc4 }
.mark.unanswered text, .mark.agent text { fill: #fff }
.mark.note { fill: #fdf0c8; stroke: #b7791f }
.mark.auto { fill: #eef0f3; stroke: #8b95a3 }
.mark.fold { fill: #e6effa; stroke: #7f9dc2 }
.stripe { fill: #f7f8fa }
.remark { fill: #5b6472; font-style: italic }
.row.note .stripe { fill: #fef9e9 }
.row.unanswered .stripe { fill: #fdeceb }
.row.unanswered .remark { fill: #c0261d; font-style: normal }
</style>
