# Aquarium Water Change Planner

An HTTP service that plans partial water changes. So far, a keeper can sign up and enter a tank.
