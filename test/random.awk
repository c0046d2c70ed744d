# Random numbers for the made-up sites, so that every awk prints the same. Each site sets `state` first.
function below(n) {
  state = state * 48271 % 2147483647
  return state % n
}

function normal(    sum, count) {
  for (count = 0; count < 12; count++) sum += below(1001) / 1000
  return sum - 6
}
