// The choices that are made on a topic.
import json { Json }
import ./components { Component, TopicName }

pub type Value = Text
  where not it.is_blank() and it.char_count() <= 200, "must be 1 to 200 characters"

// What a proposal wants for one topic, in one component and everything inside it.
pub data Choice is Json { topic: TopicName, component: Component, value: Value }
