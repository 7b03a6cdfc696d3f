
885443968 15946 35 2 4762
