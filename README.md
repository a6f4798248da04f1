# Analyzer sample feeder

A worker that feeds arriving water samples through a simulated analyzer.
