footer { justify-content: space-between; }
