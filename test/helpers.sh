# What the scripts share. Each takes it in with `.`, and it isn't run by itself.
games=$(dirname "$0")/../games

# Reads a ranking or a plan, and prints the figures on the row that starts with these words.
figures_of() { awk -v words="$1" 'index($0, words) == 1' | grep -Eo '[<>]?[0-9.]+%.*' | xargs; }
