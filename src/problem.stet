// Something that stops the program or a save, in words for the agent.
pub data Problem { message: Text }
